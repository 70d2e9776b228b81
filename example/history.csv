date,member,event,amount,to,shares,percent,address,check_date
2012-03-01,101,divorce,,201,,50,,
2012-05-01,101,move,,111,,,"7 Hill Rd, Elkton",
2024-05-02,103,death,,,,,,
2024-06-10,102,unpaid_bill,150.00,,,,,
2024-08-01,102,bill_payment,20.00,,,,,
2024-09-16,103,transfer,,202;203,2;1,,,
2025-05-20,105,death,,,,,,
2025-06-02,105,early_payment,49.47,,,,,
2025-12-01,102,death,,,,,,
2025-12-15,102,unpaid_bill,70.00,,,,,
