{"stet_version":2,"details":{"company":"Acme","accountant":"Bea Count","free_money":20000.00,"scheme":{"filed_on":"2026-06-30","claims_due":"2026-09-30","wage_cap":15000.00,"wage_days":180,"deposit_cap":3000.00,"deposit_days":365,"tax_days":1095}},"creditors":{"aliyılmaz":{"name":"Ali Yılmaz","address":"","is_insider":false,"owes_company":100.00},"ali̇yilmaz":{"name":"ALİ YILMAZ","address":"","is_insider":false,"owes_company":70.00}},"properties":[],"debts":[[1,{"creditor":"aliyılmaz","kind":"wages","description":"","amount":15000.00,"disputed":0.00,"dispute_reason":"","period":{"first":"2026-06-01","last":"2026-06-01"},"lodged_on":"2026-07-15"}],[2,{"creditor":"ali̇yilmaz","kind":"wages","description":"","amount":15000.00,"disputed":0.00,"dispute_reason":"","period":{"first":"2026-06-01","last":"2026-06-01"},"lodged_on":"2026-07-15"}]],"next_number":3,"next_property":1}
