section,source,date,act
8 § 1,,1950-01-01,Act of 1950
8 § 1(a),8 § 1,1980-06-01,Act of 1980
8 § 1(b),,1980-06-01,Act of 1980
8 § 1(c)(2),,1990-01-01,Act of 1990
9 § 1(a),9 § 1,1980-06-01,Act of 1980
10 § 1(a),10 § 1,1980-06-01,Act of 1980
10 § 1(a),,1970-01-01,Act of 1970
10 § 1(b),,1960-01-01,Act of 1960
