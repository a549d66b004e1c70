section,source,date,act
1 § 1(bb),,1960-01-01,Act of 1960
1 § 10(b),,1920-01-01,Act of 1920
1 § 1(b)(2),,1980-01-01,Act of 1980
1 § 1,,1930-01-01,Act of 1930
1 § 1(b),,1960-01-01,Act of 1960
1 § 1(b)(2),,1940-01-01,Act of 1940
1 § 1(bb),,1960-01-01,Act of 1960
