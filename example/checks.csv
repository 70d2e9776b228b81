date,member,payee,address,amount
2024-11-15,111,Ann Alder,"7 Hill Rd, Elkton",80.00
2024-11-15,201,Flo Alder,"1 Bay St, Dover",80.00
2024-11-15,202,Gus Cole,"8 Ash Ct, Salem",53.33
2024-11-15,203,Hal Cole,"5 Fir Way, Salem",26.67
