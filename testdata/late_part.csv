section,source,date,act
12 § 301,7 § 12,1998-07-01,Act of 1998
12 § 301,9 § 14,1999-07-01,Act of 1999
9 § 14,7 § 12,1961-03-15,Act of 1961
7 § 12,,1923-05-02,Act of 1923
7 § 12(c),4 § 2,1975-01-01,Act of 1975
4 § 2(a),,1980-01-01,Act of 1980
