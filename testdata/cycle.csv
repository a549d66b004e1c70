section,source,date,act
20 § 1,20 § 2,1970-01-01,Act of 1970
20 § 2,20 § 1,1970-01-01,Act of 1970
