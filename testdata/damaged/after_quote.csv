section,source,date,act
1 § 1,,1950-01-01,Act of 1950
2 § 2, , 1960-01-01, "Laws 1960" ch. 7
