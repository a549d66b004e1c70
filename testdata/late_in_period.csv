section,source,date,act
3 § 1,3 § 2,1950-01-01,Act of 1950
3 § 2,,1940-01-01,Act of 1940
3 § 2,,1955-01-01,Act of 1955
3 § 2,vacated,1960-01-01,Repeal of 1960
