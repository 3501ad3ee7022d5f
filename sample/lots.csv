lot,parents,species,variety,x_m,y_m,bloom_start,bloom_end,notes
DEL-21,,Cucurbita pepo,Delicata,0,0,2021-07-01,2021-08-15,from a bought packet
DEL-22,DEL-21,Cucurbita pepo,Delicata,0,0,2022-07-03,2022-08-18,
ZUC-22,,Cucurbita pepo,Black Beauty,120,90,2022-06-20,2022-08-01,next door; no seed saved
DEL-23,DEL-22,Cucurbita pepo,Delicata,10,0,2023-07-01,2023-08-12,
DEL-24,DEL-21;DEL-23,Cucurbita pepo,Delicata,0,0,2024-07-05,2024-08-20,two jars mixed
TIG-23,,Phaseolus vulgaris,Tiger Eye,,,2023-07-01,2023-07-25,forgot which bed
TIG-24,TIG-23,Phaseolus vulgaris,Tiger Eye,20,5,2024-07-02,2024-07-28,
CAL-24,,Phaseolus vulgaris,Calypso,30,5,2024-07-01,2024-07-26,
CAL-25,CAL-25,Phaseolus vulgaris,Calypso,30,5,2025-07-01,2025-07-24,the parent is a typo
