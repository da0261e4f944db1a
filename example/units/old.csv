tenant,code,unit,account status
101,481516,A7,current
102,234200,A3,current
101,481516,A10,current
102,234200,A2,current
103,907711,B7,overdue
