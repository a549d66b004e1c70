section,source,date,act
