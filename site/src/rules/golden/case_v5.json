{"stet_version":5,"details":{"company":"Harbor & Pine Furniture","accountant":"Imogen Marsh","free_money":90920.00,"scheme":{"filed_on":"2026-09-30","claims_due":"2026-12-15","wage_cap":15000.00,"wage_days":180,"deposit_cap":3000.00,"deposit_days":365,"tax_days":1095}},"creditors":{"danaruiz":{"name":"Dana Ruiz","address":"14 Alder Street\nPort Ansel","is_insider":false,"owes_company":1200.00},"priyanair":{"name":"Priya Nair","address":"","is_insider":false,"owes_company":0.00},"walterpine":{"name":"Walter Pine","address":"","is_insider":true,"owes_company":0.00},"firstcoastalbank":{"name":"First Coastal Bank","address":"","is_insider":false,"owes_company":0.00},"northwoodtimber":{"name":"Northwood Timber","address":"","is_insider":false,"owes_company":6000.00},"lakesideleasing":{"name":"Lakeside Leasing","address":"","is_insider":false,"owes_company":0.00},"staterevenueoffice":{"name":"State Revenue Office","address":"","is_insider":false,"owes_company":0.00},"quaysideproperties":{"name":"Quayside Properties","address":"","is_insider":false,"owes_company":0.00},"marsh&bell":{"name":"Marsh & Bell","address":"","is_insider":false,"owes_company":0.00},"brightlinefreight":{"name":"Brightline Freight","address":"","is_insider":false,"owes_company":0.00}},"properties":[[1,{"name":"Workshop machinery","value":120000.00}],[2,{"name":"Delivery truck","value":18000.00}],[3,{"name":"Forklift","value":9500.00}]],"debts":[[1,{"creditor":"danaruiz","kind":"wages","description":"Unpaid salary","amount":21100.00,"disputed":0.00,"dispute_reason":"","is_dispute_final":false,"period":{"first":"2026-03-04","last":"2026-09-30"},"lodged_on":"2026-11-16"}],[2,{"creditor":"danaruiz","kind":"wages","description":"Holiday pay","amount":2400.00,"disputed":0.00,"dispute_reason":"","is_dispute_final":false,"period":{"first":"2026-09-30","last":"2026-09-30"},"lodged_on":"2026-11-16"}],[3,{"creditor":"danaruiz","kind":"wages","description":"Unpaid wages","amount":6800.00,"disputed":0.00,"dispute_reason":"","is_dispute_final":false,"period":{"first":"2026-08-01","last":"2026-09-30"},"lodged_on":"2026-11-16"}],[4,{"creditor":"priyanair","kind":"deposit","description":"Deposit on a dining set","amount":4500.00,"disputed":0.00,"dispute_reason":"","is_dispute_final":false,"period":{"first":"2026-07-18","last":"2026-07-18"},"lodged_on":"2026-11-16"}],[5,{"creditor":"walterpine","kind":"loan","description":"Director’s loan","amount":25000.00,"disputed":0.00,"dispute_reason":"","is_dispute_final":false,"period":{"first":"2026-02-02","last":"2026-02-02"},"lodged_on":"2026-11-16"}],[6,{"creditor":"firstcoastalbank","kind":"loan","description":"Term loan","amount":150000.00,"disputed":0.00,"dispute_reason":"","is_dispute_final":false,"period":{"first":"2023-05-15","last":"2023-05-15"},"lodged_on":"2026-11-16","property":1}],[7,{"creditor":"northwoodtimber","kind":"trade","description":"Oak and walnut boards","amount":64000.00,"disputed":4000.00,"dispute_reason":"Invoice 2291 was billed twice.","is_dispute_final":false,"period":{"first":"2026-06-12","last":"2026-06-12"},"lodged_on":"2026-11-16","property":2}],[8,{"creditor":"lakesideleasing","kind":"loan","description":"Forklift finance","amount":7000.00,"disputed":0.00,"dispute_reason":"","is_dispute_final":false,"period":{"first":"2024-11-01","last":"2024-11-01"},"lodged_on":"2026-11-16","property":3}],[9,{"creditor":"staterevenueoffice","kind":"tax","description":"Sales tax","amount":22000.00,"disputed":0.00,"dispute_reason":"","is_dispute_final":false,"period":{"first":"2026-01-01","last":"2026-09-30"},"lodged_on":"2026-11-16"}],[10,{"creditor":"staterevenueoffice","kind":"penalty","description":"Late filing penalty","amount":3300.00,"disputed":0.00,"dispute_reason":"","is_dispute_final":false,"period":{"first":"2026-08-20","last":"2026-08-20"},"lodged_on":"2026-11-16"}],[11,{"creditor":"quaysideproperties","kind":"trade","description":"Showroom rent","amount":24600.00,"disputed":0.00,"dispute_reason":"","is_dispute_final":false,"period":{"first":"2026-07-01","last":"2026-10-31"},"lodged_on":"2026-11-16"}],[12,{"creditor":"marsh&bell","kind":"costs","description":"Accountant’s fees","amount":14000.00,"disputed":0.00,"dispute_reason":"","is_dispute_final":false,"period":{"first":"2026-10-01","last":"2026-11-13"},"lodged_on":"2026-11-16"}],[13,{"creditor":"brightlinefreight","kind":"trade","description":"Deliveries","amount":4300.00,"disputed":0.00,"dispute_reason":"","is_dispute_final":false,"period":{"first":"2026-09-08","last":"2026-09-08"},"lodged_on":"2026-12-22"}]],"joined":[],"rounds":[{"date":"2027-01-15","amount":80000.00,"line":{"class":"ordinary","rate":197530},"payments":[{"payee":"danaruiz","name":"Dana Ruiz","numbers":[1,2],"amount":16441.96,"total":16441.96,"reserve":0.00},{"payee":"danaruiz","name":"Tom Okafor","numbers":[3],"amount":6800.00,"total":6800.00,"reserve":0.00},{"payee":"priyanair","name":"Priya Nair","numbers":[4],"amount":3296.29,"total":3296.29,"reserve":0.00},{"payee":"firstcoastalbank","name":"First Coastal Bank","numbers":[6],"amount":5925.90,"total":5925.90,"reserve":0.00},{"payee":"northwoodtimber","name":"Northwood Timber","numbers":[7],"amount":7111.08,"total":7111.08,"reserve":790.12},{"payee":"staterevenueoffice","name":"State Revenue Office","numbers":[9,10],"amount":22000.00,"total":22000.00,"reserve":0.00},{"payee":"quaysideproperties","name":"Quayside Properties","numbers":[11],"amount":3634.55,"total":3634.55,"reserve":0.00},{"payee":"marsh&bell","name":"Marsh & Bell","numbers":[12],"amount":14000.00,"total":14000.00,"reserve":0.00}],"least_payment":0.00}],"next_number":14,"next_property":4}
