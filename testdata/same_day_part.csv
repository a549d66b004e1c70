section,source,date,act
1 § 1,2 § 2,1960-01-01,Act of 1960
2 § 2,,1940-01-01,Act of 1940
2 § 2(a),3 § 3,1960-01-01,Act of 1960
3 § 3,,1930-01-01,Act of 1930
