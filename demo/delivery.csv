pack,packs,XS,S,M,L,XL,XXL
Small,5,1,2,2,1,0,0
Core,9,0,1,2,2,1,0
Large,5,0,0,1,2,2,1
loose,,2,2,0,0,2,1
