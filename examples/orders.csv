customer,part,qty
"Acme, Inc.",DK6030VCH-F,4
Studio,DK6030LCH-F,7
Freight,,1
Annex,DK4230LWH-F,2
