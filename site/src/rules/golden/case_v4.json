{"stet_version":4,"details":{"company":"Acme","accountant":"Bea Count","free_money":100.00,"scheme":{"filed_on":"2026-06-30","claims_due":"2026-09-30","wage_cap":15000.00,"wage_days":180,"deposit_cap":3000.00,"deposit_days":365,"tax_days":1095}},"creditors":{"ann":{"name":"ann","address":"","is_insider":false,"owes_company":0.00},"bo":{"name":"bo","address":"","is_insider":false,"owes_company":0.00},"cy":{"name":"cy","address":"","is_insider":false,"owes_company":0.00}},"properties":[],"debts":[[1,{"creditor":"ann","kind":"loan","description":"","amount":100.00,"disputed":0.00,"dispute_reason":"","is_dispute_final":false,"period":{"first":"2026-06-01","last":"2026-06-01"},"lodged_on":"2026-07-15"}],[2,{"creditor":"ann","kind":"loan","description":"","amount":100.00,"disputed":0.00,"dispute_reason":"","is_dispute_final":false,"period":{"first":"2026-06-01","last":"2026-06-01"},"lodged_on":"2026-07-15"}],[3,{"creditor":"bo","kind":"loan","description":"","amount":100.00,"disputed":0.00,"dispute_reason":"","is_dispute_final":false,"period":{"first":"2026-06-01","last":"2026-06-01"},"lodged_on":"2026-07-15"}],[4,{"creditor":"cy","kind":"loan","description":"","amount":100.00,"disputed":0.00,"dispute_reason":"","is_dispute_final":false,"period":{"first":"2026-06-01","last":"2026-06-01"},"lodged_on":"2026-07-15"}]],"joined":[],"rounds":[{"date":"2026-08-01","amount":22.00,"line":{"class":"ordinary","rate":50000},"payments":[{"payee":"ann","name":"ann","numbers":[1,2],"amount":5.00,"total":5.00,"reserve":0.00},{"payee":"bo","name":"bo","numbers":[3],"amount":7.00,"total":7.00,"reserve":0.00},{"payee":"cy","name":"cy","numbers":[4],"amount":0.00,"total":0.00,"reserve":9.00}]}],"next_number":5,"next_property":1}
