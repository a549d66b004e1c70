section,source,date,act
8 § 1,,1930-01-01,Act of 1930
8 § 1(c),,1935-01-01,Act of 1935
8 § 1(c),vacated,1945-01-01,Repeal of 1945
8 § 1(b),,1936-01-01,Act of 1936
8 § 1(a),,1932-01-01,Act of 1932
8 § 1,vacated,1980-06-01,Revision of 1980
8 § 1(a),8 § 1,1980-06-01,Revision of 1980
8 § 1(b),,1990-01-01,Act of 1990
