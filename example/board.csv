date,decision,year,surplus,percent,rate,cycle,wait
2005-04-15,allocate,2004,400.00,,,,
2006-04-14,allocate,2005,360.00,,,,
2010-01-15,early_terms,,,,5,20,
2015-01-15,dormancy,,,,,,3
2024-11-01,repay,2004,,100,,,
2025-04-15,allocate,2024,500.00,,,,
2025-11-03,repay,2005,,50,,,
