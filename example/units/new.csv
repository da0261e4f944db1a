tenant,code,unit,account status
101,481516,A7,current
102,234200,A2,current
102,234200,A3,In Lien
103,907700,B7,current
