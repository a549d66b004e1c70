section,source,date,act
42 § 2000e-2,8 § 43(a),1964-07-02,Act of 1964
42 § 2000e-2,8 § 43(b),1964-07-02,Act of 1964
8 § 43,,1871-04-20,Act of 1871
