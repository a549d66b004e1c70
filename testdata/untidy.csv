section,source,date,act
7 § 12,,1923-05-02,Act of 1923
9 § 14,4 § 2,1947-06-30,Act of 1947

12 § 301,9 § 14,1998-07-01,Act of 1998
12 § 301,,1990-01-01,Act of 1990
9 § 14,7 § 12,1975-01-01,Act of 1975
12 § 301,9 § 14,1998-07-01,Act of 1998
12 § 301,7 § 12,1998-07-01,Act of 1998
4 § 2,,1909-02-17,Act of 1909