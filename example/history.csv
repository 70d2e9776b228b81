date,member,event,amount
2024-06-10,102,unpaid_bill,150.00
2024-08-01,102,bill_payment,20.00
