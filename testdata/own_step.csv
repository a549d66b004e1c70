section,source,date,act
1 § 1,,1940-01-01,Act of 1940
1 § 1(a),3 § 3,1960-01-01,Act of 1960
3 § 3,,1950-01-01,Act of 1950
