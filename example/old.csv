tenant,code,unit,name
101,481516,A1,Ada Okafor
102,234200,A2,Ben Ruiz
103,907711,B7,Cleo Marsh
104,550132,B9,Dev Patel
105,118844,C3,Eve Lindqvist
