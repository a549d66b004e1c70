section,source,date,act
1 § 1,,1970-01-01,Act of 1970
1 § 1, vacated ,1960-01-01,Act of 1960
1 § 1,,1940-01-01,Act of 1940
1 § 1,,1960-01-01,Act of 1960
1 § 1(a),vacated,1980-01-01,Act of 1980
1 § 1(a),vacated,1950-01-01,Act of 1950
1 § 1(a),vacated,1960-01-01,Other Act of 1960
1 § 2,1 § 1(a)(1),1950-01-01,Act of 1950
1 § 2,1 § 1(a)(1),1950-01-02,Act of 1950
1 § 2,1 § 1(aa),1990-01-01,Act of 1990
1 § 2,1 § 10,1940-01-01,Act of 1940
1 § 3,vacated,0001-01-01,First Act
1 § 3,1 § 3,0001-01-01,First Act
