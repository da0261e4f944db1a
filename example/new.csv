tenant,code,unit,name
101,234200,A1,Ada Okafor
102,481516,A2,Ben Ruiz
104,550132,C1,Dev Patel
105,118844,C3,Eve Lindqvist
106,907711,B7,"Fox, Finn"
