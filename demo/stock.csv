shop,XS,S,M,L,XL,XXL
High Street,2,3,0,4,3,2
University,1,0,2,5,6,4
Docklands,5,6,4,1,0,1
Retail Park,3,4,3,0,2,1
Old Town,2,4,12,9,3,2
Airport,1,2,0,3,2,3
Seaside,1,0,7,8,6,1
