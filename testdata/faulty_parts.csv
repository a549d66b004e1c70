section,source,date,act
12 § 205,7 § 12,1961-03-15,Act of 1961
7 § 12,,1923-05-02,Act of 1923
7 § 12(c),,1950-01-01,Act of 1950
7 § 12(c),4 § 2,1980-01-01,Act of 1980
4 § 2,,1909-02-17,Act of 1909
5 § 10,,1950-01-01,Act of 1950
5 § 10(a),20 § 1,1970-01-01,Act of 1970
20 § 1,20 § 2,1960-01-01,Act of 1960
20 § 2,20 § 1,1960-01-01,Act of 1960
6 § 1,4 § 2,1900-01-01,Act of 1900
6 § 1(a),20 § 1,1970-01-01,Act of 1970
