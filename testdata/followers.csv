section,source,date,act
1 § 1,,1900-01-01,Act of 1900
1 § 1(a),,1970-01-01,Act of 1970
1 § 1(a)(1),vacated,1950-01-01,Act of 1950
1 § 2,1 § 1(a)(1),1940-01-01,Act of 1940
2 § 1,,1900-01-01,Act of 1900
2 § 1(a),vacated,1950-01-01,Act of 1950
2 § 1,vacated,1950-01-01,Act of 1950
2 § 1,,1950-01-01,Act of 1950
3 § 1,3 § 2,1940-01-01,Act of 1940
3 § 2,3 § 1,1940-01-01,Act of 1940
3 § 1,vacated,1950-01-01,Act of 1950
3 § 3,3 § 1,1950-01-01,Act of 1950
4 § 1,vacated,1950-01-01,An[2J Act
