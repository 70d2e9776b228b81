member,name,address
101,Ann Alder,"4 Mill Rd, Elkton"
102,Bo Birch,"9 Pond Ln, Elkton"
103,Cy Cole,"2 Oak St, Elkton"
104,Di Dunn,
105,Ed Eads,"6 Elm St, Elkton"
201,Flo Alder,"1 Bay St, Dover"
202,Gus Cole,"8 Ash Ct, Salem"
203,Hal Cole,"5 Fir Way, Salem"
