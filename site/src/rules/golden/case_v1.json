{"details":{"company":"Acme","accountant":"Bea Count","free_money":20000.00,"scheme":{"filed_on":"2026-06-30","claims_due":"2026-09-30","wage_cap":15000.00,"wage_days":180,"deposit_cap":3000.00,"deposit_days":365,"tax_days":1095}},"creditors":{"j p hart":{"name":"J.P. Hart","address":"","is_insider":false,"owes_company":100.00},"jp hart":{"name":"JP Hart","address":"2 Mill Lane","is_insider":false,"owes_company":100.00},"ann lee":{"name":"Ann Lee","address":"","is_insider":false,"owes_company":0.00}},"properties":[[1,{"name":"Van","value":900.00}]],"debts":[[1,{"creditor":"j p hart","kind":"wages","description":"","amount":15000.00,"disputed":0.00,"dispute_reason":"","period":{"first":"2026-06-01","last":"2026-06-01"},"lodged_on":"2026-07-15"}],[2,{"creditor":"jp hart","kind":"wages","description":"","amount":15000.00,"disputed":0.00,"dispute_reason":"","period":{"first":"2026-06-01","last":"2026-06-01"},"lodged_on":"2026-07-15"}],[3,{"creditor":"ann lee","kind":"loan","description":"","amount":500.00,"disputed":0.00,"dispute_reason":"","period":{"first":"2026-06-01","last":"2026-06-01"},"lodged_on":"2026-07-15","property":1}]],"next_number":5,"next_property":2}
