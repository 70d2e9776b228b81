member,name,address
101,Ann Alder,"4 Mill Rd, Elkton"
102,Bo Birch,"9 Pond Ln, Elkton"
103,Cy Cole,"2 Oak St, Elkton"
104,Di Dunn,
