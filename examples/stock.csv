lot,origin,chest_kg,chest_price,chests,strength,brightness
AS-101,Assam,52,182.00,14,8.6,5.2
AS-102,Assam,48.5,203.70,30,8.2,6.4
CE-201,Ceylon,45,220.50,25,5.8,8.7
CE-202,Ceylon,50,195.00,8,6.1,7.9
KE-301,Kenya,60,168.00,12,7.4,7.6
KE-302,Kenya,58,197.20,40,7.1,7.0
MW-401,Malawi,55,104.50,20,5.5,4.6
