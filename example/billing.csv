year,member,billed
2004,101,1200.00
2004,102,900.00
2004,103,600.00
2004,104,300.00
2005,101,1250.00
2005,102,1000.00
2005,103,750.00
2024,111,1500.00
2024,102,1100.00
2024,103,400.00
2024,105,1000.00
