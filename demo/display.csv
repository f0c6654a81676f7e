shop,XS,S,M,L,XL,XXL
High Street,1,2,2,2,1,1
University,1,1,1,1,1,0
Docklands,0,1,1,1,1,1
Retail Park,1,1,2,2,1,1
Old Town,1,1,1,1,1,1
Airport,1,1,1,1,1,1
Seaside,1,1,1,1,1,0
