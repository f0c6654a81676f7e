shop,date,XS,S,M,L,XL,XXL
High Street,2026-12-07,0,1,0,1,1,0
High Street,2026-12-08,0,0,0,0,1,0
High Street,2026-12-09,0,0,1,0,1,0
High Street,2026-12-10,0,0,1,0,0,0
High Street,2026-12-11,0,0,0,1,0,1
High Street,2026-12-12,0,1,0,0,0,0
High Street,2026-12-13,0,0,0,1,1,0
High Street,2026-12-14,0,0,0,0,0,0
High Street,2026-12-15,0,0,0,1,0,0
High Street,2026-12-16,0,0,1,0,1,0
High Street,2026-12-17,0,0,1,2,1,0
High Street,2026-12-18,1,0,0,0,0,0
High Street,2026-12-19,0,1,0,0,0,0
High Street,2026-12-20,0,0,0,0,1,0
High Street,2026-12-21,0,0,0,0,0,0
High Street,2026-12-22,0,0,out,1,0,0
High Street,2026-12-23,0,0,out,0,0,0
High Street,2026-12-24,0,0,out,1,0,1
High Street,2026-12-25,0,0,out,1,0,0
High Street,2026-12-26,0,1,out,0,0,0
High Street,2026-12-27,0,0,out,1,0,0
High Street,2026-12-28,0,1,out,1,1,0
High Street,2026-12-29,0,0,out,0,0,0
High Street,2026-12-30,0,0,out,0,0,0
High Street,2026-12-31,0,1,out,0,1,0
High Street,2027-01-01,0,0,out,2,0,0
High Street,2027-01-02,0,0,out,0,0,0
High Street,2027-01-03,0,0,out,0,0,1
University,2026-12-07,0,1,1,0,0,0
University,2026-12-08,0,0,0,1,0,0
University,2026-12-09,0,0,0,1,0,0
University,2026-12-10,0,1,0,0,0,0
University,2026-12-11,0,0,0,0,0,0
University,2026-12-12,1,1,0,0,0,0
University,2026-12-13,0,0,0,0,0,0
University,2026-12-14,0,0,0,0,0,0
University,2026-12-15,0,0,1,0,0,0
University,2026-12-16,1,0,0,0,0,0
University,2026-12-17,0,2,0,0,0,0
University,2026-12-18,0,1,0,0,0,0
University,2026-12-19,0,1,1,0,0,0
University,2026-12-20,0,0,0,1,0,0
University,2026-12-21,1,0,0,0,0,0
University,2026-12-22,0,out,0,0,0,0
University,2026-12-23,1,out,1,1,0,0
University,2026-12-24,0,out,0,0,0,0
University,2026-12-25,1,out,1,0,0,0
University,2026-12-26,0,out,0,0,0,0
University,2026-12-27,1,out,1,0,0,0
University,2026-12-28,0,out,0,0,0,0
University,2026-12-29,0,out,0,0,0,0
University,2026-12-30,2,out,0,0,0,0
University,2026-12-31,0,out,0,1,0,0
University,2027-01-01,0,out,0,0,0,0
University,2027-01-02,0,out,2,0,0,0
University,2027-01-03,1,out,0,0,0,0
Docklands,2026-12-07,0,0,0,0,0,0
Docklands,2026-12-08,0,0,0,0,1,0
Docklands,2026-12-09,0,0,0,0,0,0
Docklands,2026-12-10,0,0,0,0,0,0
Docklands,2026-12-11,0,0,0,0,1,1
Docklands,2026-12-12,0,0,0,2,0,0
Docklands,2026-12-13,0,0,0,0,1,0
Docklands,2026-12-14,0,0,0,0,2,0
Docklands,2026-12-15,0,0,0,0,0,0
Docklands,2026-12-16,0,0,0,0,0,0
Docklands,2026-12-17,0,0,2,0,1,0
Docklands,2026-12-18,0,0,0,0,0,0
Docklands,2026-12-19,0,0,0,0,1,0
Docklands,2026-12-20,0,0,0,1,0,0
Docklands,2026-12-21,0,0,0,0,2,1
Docklands,2026-12-22,0,0,0,2,1,0
Docklands,2026-12-23,0,0,0,0,0,0
Docklands,2026-12-24,0,0,0,1,0,0
Docklands,2026-12-25,0,0,0,1,out,0
Docklands,2026-12-26,0,1,0,1,out,0
Docklands,2026-12-27,0,0,0,0,out,0
Docklands,2026-12-28,0,0,0,1,out,1
Docklands,2026-12-29,0,0,0,1,out,1
Docklands,2026-12-30,0,0,0,0,out,0
Docklands,2026-12-31,0,0,0,0,out,0
Docklands,2027-01-01,0,0,0,0,out,0
Docklands,2027-01-02,0,0,0,0,out,0
Docklands,2027-01-03,0,0,1,0,out,2
Retail Park,2026-12-07,0,0,1,0,1,0
Retail Park,2026-12-08,1,0,0,0,0,0
Retail Park,2026-12-09,0,0,0,0,0,0
Retail Park,2026-12-10,0,0,0,1,2,0
Retail Park,2026-12-11,0,1,0,0,0,0
Retail Park,2026-12-12,0,0,0,1,0,2
Retail Park,2026-12-13,0,0,0,0,0,0
Retail Park,2026-12-14,0,0,0,1,0,0
Retail Park,2026-12-15,0,0,0,1,0,0
Retail Park,2026-12-16,0,0,1,0,0,0
Retail Park,2026-12-17,0,0,1,0,1,0
Retail Park,2026-12-18,0,0,1,0,0,0
Retail Park,2026-12-19,0,0,1,0,0,0
Retail Park,2026-12-20,0,0,0,0,0,0
Retail Park,2026-12-21,0,0,0,1,3,0
Retail Park,2026-12-22,0,0,0,2,0,0
Retail Park,2026-12-23,0,0,0,0,0,0
Retail Park,2026-12-24,0,0,0,0,1,0
Retail Park,2026-12-25,0,0,0,0,1,0
Retail Park,2026-12-26,0,0,1,out,0,0
Retail Park,2026-12-27,0,0,0,out,0,0
Retail Park,2026-12-28,0,0,0,out,1,0
Retail Park,2026-12-29,0,0,1,out,0,0
Retail Park,2026-12-30,0,0,1,out,1,0
Retail Park,2026-12-31,0,0,2,out,0,0
Retail Park,2027-01-01,0,0,0,out,0,0
Retail Park,2027-01-02,1,0,0,out,0,0
Retail Park,2027-01-03,1,0,0,out,0,0
Old Town,2026-12-07,0,0,0,0,0,0
Old Town,2026-12-08,0,0,0,0,0,0
Old Town,2026-12-09,0,0,0,0,0,0
Old Town,2026-12-10,0,0,0,0,0,0
Old Town,2026-12-11,0,0,1,0,0,0
Old Town,2026-12-12,0,0,0,0,0,1
Old Town,2026-12-13,0,0,0,0,0,0
Old Town,2026-12-14,0,0,0,0,0,0
Old Town,2026-12-15,0,0,1,0,0,0
Old Town,2026-12-16,0,0,0,0,0,0
Old Town,2026-12-17,0,0,0,0,1,0
Old Town,2026-12-18,0,0,0,1,0,0
Old Town,2026-12-19,0,0,0,0,0,0
Old Town,2026-12-20,0,0,0,0,0,0
Old Town,2026-12-21,0,0,0,1,0,0
Old Town,2026-12-22,0,0,0,0,0,0
Old Town,2026-12-23,1,0,0,0,0,0
Old Town,2026-12-24,0,0,0,0,0,0
Old Town,2026-12-25,0,0,1,0,0,0
Old Town,2026-12-26,0,0,0,0,0,0
Old Town,2026-12-27,0,0,0,0,0,0
Old Town,2026-12-28,0,0,0,1,0,0
Old Town,2026-12-29,0,0,0,0,0,0
Old Town,2026-12-30,0,0,1,0,0,0
Old Town,2026-12-31,0,0,0,0,0,0
Old Town,2027-01-01,0,0,0,0,0,0
Old Town,2027-01-02,0,0,0,0,0,1
Old Town,2027-01-03,0,0,0,1,0,0
Airport,2026-12-07,0,0,0,0,0,0
Airport,2026-12-08,0,0,0,0,0,0
Airport,2026-12-09,0,1,0,1,0,0
Airport,2026-12-10,0,0,0,0,0,0
Airport,2026-12-11,0,0,0,0,0,0
Airport,2026-12-12,1,0,1,0,0,0
Airport,2026-12-13,0,0,0,0,0,0
Airport,2026-12-14,0,0,0,1,0,0
Airport,2026-12-15,0,0,0,0,0,0
Airport,2026-12-16,0,0,0,0,0,0
Airport,2026-12-17,0,0,1,0,1,0
Airport,2026-12-18,0,0,1,0,0,0
Airport,2026-12-19,0,0,2,1,0,1
Airport,2026-12-20,0,1,0,3,0,0
Airport,2026-12-21,0,0,0,0,0,0
Airport,2026-12-22,0,0,0,1,0,0
Airport,2026-12-23,0,0,0,0,0,0
Airport,2026-12-24,0,0,0,0,0,0
Airport,2026-12-25,0,0,1,1,0,0
Airport,2026-12-26,0,0,out,1,0,0
Airport,2026-12-27,0,0,out,0,0,0
Airport,2026-12-28,1,0,out,1,0,0
Airport,2026-12-29,0,0,out,1,0,0
Airport,2026-12-30,0,0,out,0,0,0
Airport,2026-12-31,0,0,out,0,0,0
Airport,2027-01-01,0,0,out,2,0,0
Airport,2027-01-02,0,0,out,0,0,0
Airport,2027-01-03,0,0,out,0,0,0
Seaside,2026-12-07,0,out,0,1,0,0
Seaside,2026-12-08,0,out,0,0,0,0
Seaside,2026-12-09,0,out,0,0,0,0
Seaside,2026-12-10,0,out,0,0,0,0
Seaside,2026-12-11,0,out,0,0,0,1
Seaside,2026-12-12,0,out,0,0,0,0
Seaside,2026-12-13,0,out,0,0,0,0
Seaside,2026-12-14,0,out,0,0,0,0
Seaside,2026-12-15,0,out,1,0,0,0
Seaside,2026-12-16,0,out,0,0,0,0
Seaside,2026-12-17,0,out,0,0,0,0
Seaside,2026-12-18,0,out,0,0,0,0
Seaside,2026-12-19,0,out,0,0,0,0
Seaside,2026-12-20,0,out,0,0,0,0
Seaside,2026-12-21,0,out,0,0,0,0
Seaside,2026-12-22,0,out,0,0,1,0
Seaside,2026-12-23,0,out,0,0,0,1
Seaside,2026-12-24,0,out,0,0,0,0
Seaside,2026-12-25,0,out,1,0,1,0
Seaside,2026-12-26,0,out,0,0,0,0
Seaside,2026-12-27,0,out,1,0,0,0
Seaside,2026-12-28,1,out,0,0,0,0
Seaside,2026-12-29,0,out,0,1,0,0
Seaside,2026-12-30,0,out,0,0,0,0
Seaside,2026-12-31,0,out,0,0,0,0
Seaside,2027-01-01,0,out,0,0,0,0
Seaside,2027-01-02,0,out,0,1,0,0
Seaside,2027-01-03,0,out,0,0,0,0
