section,source,date,act
5 § 7,,1940-01-01,Act of 1940
5 § 7(a),vacated,1960-01-01,Act of 1960
5 § 7(b),vacated,1955-01-01,Repeal of 1955
5 § 7,,1975-01-01,Act of 1975
5 § 9,5 § 7(a)(2),1960-01-01,Act of 1960
5 § 9,5 § 7(b),1958-01-01,Act of 1958
