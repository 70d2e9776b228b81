date,member,payee,address,amount
2024-11-15,101,Ann Alder,"4 Mill Rd, Elkton",160.00
2024-11-15,103,Cy Cole,"2 Oak St, Elkton",80.00
