section,source,date,act
1 § 1,,1940-01-01,Act of 1940
2 § 2,Vacated,1990-01-01,Act of 1990
