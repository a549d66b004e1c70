section,source,date,act
49 § 101(b),7 § 12,1978-10-17,Revision of 1978
49 § 101(a)(2),,1995-12-29,Act of 1995
49 § 101(a)(1),3 § 4,1978-10-17,Revision of 1978
49 § 101(c),3 § 4,1978-10-17,Revision of 1978
7 § 12(a),3 § 4,1940-09-18,Act of 1940
7 § 12(d),,1985-01-01,Act of 1985
3 § 4,,1887-02-04,Act of 1887
