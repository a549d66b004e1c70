section,source,date,act
42 § 1983,8 § 43,1952-06-27,Transfer of 1952
8 § 43,,1871-04-20,Act of 1871
42 § 2000e-2(a)(12),8 § 43,1964-07-02,Act of 1964
9 § 1(2018),,1990-01-01,Act of 1990
9 § 1,,1947-07-30,Act of 1947
