date,home,away,home_score,away_score,neutral
2015-08-11,P06,P01,0,0,
2015-08-12,P03,P04,5,0,
2015-08-13,P01,P00,3,0,
2015-08-16,P00,P06,1,2,
2015-08-16,P08,P04,0,1,
2015-08-17,P02,P03,3,2,
2015-08-18,P01,P06,0,0,
2015-08-20,P00,P06,2,1,
2015-08-21,P00,P04,1,0,
2015-08-21,P03,P05,3,1,
2015-08-23,P09,P02,0,2,
2015-08-28,P06,P08,1,0,
2015-09-11,P02,P03,3,1,
2015-09-11,P06,P05,3,1,
2015-09-11,P07,P06,5,0,
2015-09-13,P03,P00,2,1,
2015-09-14,P09,P07,0,2,
2015-09-15,P07,P04,3,1,
2015-09-18,P06,P09,2,1,
2015-09-19,P01,P04,1,0,
2015-09-19,P01,P07,0,1,
2015-09-19,P03,P01,5,1,
2015-09-19,P03,P02,2,1,
2015-09-22,P03,P02,2,0,
2015-09-22,P06,P04,1,0,
2015-09-22,P07,P03,2,1,
2015-09-23,P06,P00,1,0,yes
2015-09-28,P05,P03,1,3,
2015-10-10,P07,P01,5,1,
2015-10-11,P01,P08,2,0,
2015-10-12,P02,P09,2,1,
2015-10-13,P07,P09,4,0,
2015-10-15,P02,P01,3,0,
2015-10-15,P04,P07,1,3,
2015-10-15,P04,P09,2,0,
2015-10-19,P08,P03,2,1,
2015-10-20,P00,P05,0,2,yes
2015-10-20,P02,P07,4,1,
2015-10-21,P05,P09,3,1,
2015-10-21,P07,P09,0,0,
2015-10-22,P02,P01,3,0,
2015-10-22,P06,P07,4,0,
2015-10-24,P04,P05,1,2,
2015-10-24,P09,P06,3,0,
2015-10-24,P09,P08,1,0,
2015-10-25,P00,P05,1,0,
2015-10-25,P01,P02,1,0,yes
2015-10-25,P02,P03,2,0,
2015-10-26,P04,P06,0,1,
2015-10-26,P09,P04,0,1,
2015-10-27,P00,P04,2,1,
2015-10-27,P02,P08,4,0,
2015-11-11,P09,P08,1,1,
2015-11-13,P08,P04,2,1,
2015-11-14,P04,P07,0,3,
2015-11-15,P05,P07,1,0,
2015-11-15,P09,P02,0,1,yes
2015-11-18,P00,P03,0,2,
2015-11-20,P08,P02,0,0,
2015-11-21,P00,P07,0,3,
2015-11-22,P09,P05,1,2,
2015-11-23,P09,P06,1,3,
2015-11-25,P06,P01,0,0,
2015-11-25,P06,P07,3,1,
2015-11-28,P06,P05,0,1,yes
2015-11-28,P08,P02,2,0,yes
2015-12-12,P05,P04,2,1,
2015-12-13,P09,P07,0,1,
2015-12-14,P05,P09,0,0,
2015-12-16,P07,P01,0,1,
2015-12-19,P08,P05,2,2,yes
2015-12-20,P09,P00,0,1,
2015-12-21,P08,P09,0,1,
2015-12-24,P09,P02,3,2,
2015-12-27,P00,P07,1,1,
2015-12-28,P06,P02,4,3,
2016-08-10,P05,P08,2,1,
2016-08-10,P06,P10,1,1,
2016-08-10,P11,P12,0,0,
2016-08-11,P09,P05,2,0,
2016-08-11,P10,P09,2,1,
2016-08-14,P06,P11,2,3,yes
2016-08-16,P06,P05,0,2,
2016-08-16,P11,P04,1,1,yes
2016-08-20,P09,P12,2,1,
2016-08-21,P06,P09,1,1,
2016-08-25,P06,P10,0,1,
2016-09-10,P09,P03,0,4,
2016-09-10,P09,P05,3,1,
2016-09-10,P09,P11,2,3,
2016-09-10,P12,P08,1,1,
2016-09-12,P03,P07,0,0,
2016-09-12,P05,P10,2,0,yes
2016-09-12,P07,P04,5,1,
2016-09-13,P10,P12,2,1,
2016-09-15,P03,P12,5,1,
2016-09-17,P04,P10,0,1,
2016-09-19,P06,P03,2,0,yes
2016-09-22,P12,P04,2,0,
2016-09-23,P12,P08,0,0,
2016-09-24,P10,P09,0,2,
2016-09-26,P09,P12,1,1,
2016-10-10,P04,P10,0,3,
2016-10-10,P06,P05,4,0,
2016-10-10,P08,P09,0,2,
2016-10-10,P12,P09,1,0,
2016-10-12,P12,P04,0,1,
2016-10-13,P06,P04,0,0,
2016-10-13,P08,P05,2,1,
2016-10-14,P07,P09,1,2,yes
2016-10-14,P09,P04,2,1,
2016-10-16,P11,P04,3,1,
2016-10-17,P04,P11,0,1,
2016-10-19,P04,P09,0,1,
2016-10-21,P06,P12,1,1,
2016-10-21,P08,P06,0,1,
2016-10-21,P09,P08,3,1,
2016-10-23,P04,P12,1,0,
2016-10-25,P05,P12,2,1,yes
2016-10-25,P07,P06,5,3,
2016-10-25,P11,P04,4,0,yes
2016-10-26,P05,P04,1,0,
2016-10-27,P04,P06,1,3,
2016-11-10,P09,P12,1,1,
2016-11-10,P11,P10,0,1,
2016-11-10,P12,P05,1,2,yes
2016-11-11,P05,P06,0,0,
2016-11-11,P06,P10,0,1,
2016-11-12,P04,P05,0,2,
2016-11-14,P05,P03,0,0,
2016-11-14,P06,P08,2,1,
2016-11-16,P08,P09,0,1,
2016-11-17,P03,P06,2,0,
2016-11-21,P06,P04,1,0,yes
2016-11-21,P07,P05,2,0,
2016-11-23,P04,P11,0,4,
2016-11-26,P07,P11,3,4,
2016-11-27,P04,P06,1,3,yes
2016-11-27,P06,P03,2,3,
2016-11-27,P07,P04,1,1,yes
2016-11-28,P06,P04,1,1,yes
2016-11-28,P09,P11,0,1,yes
2016-12-10,P08,P09,1,2,
2016-12-13,P05,P11,2,0,
2016-12-16,P08,P03,1,2,yes
2016-12-17,P09,P10,2,3,
2016-12-21,P07,P11,1,2,
2016-12-25,P06,P03,3,2,
2016-12-27,P05,P07,0,2,
2016-12-27,P07,P08,1,1,
2016-12-27,P09,P10,0,1,
2016-12-28,P04,P08,2,1,
2016-12-28,P06,P04,4,1,
2016-12-28,P12,P11,0,3,
2017-08-12,P07,P14,0,3,
2017-08-16,P06,P13,1,0,
2017-08-16,P14,P15,0,2,
2017-08-16,P15,P10,4,1,
2017-08-18,P13,P08,2,0,
2017-08-20,P14,P09,1,0,
2017-08-22,P09,P12,3,0,
2017-08-23,P11,P10,2,0,
2017-08-24,P09,P13,1,0,
2017-08-25,P06,P13,0,0,
2017-08-26,P08,P06,1,0,
2017-08-27,P08,P09,0,0,
2017-09-11,P08,P10,0,3,
2017-09-12,P14,P13,4,1,yes
2017-09-15,P09,P14,3,2,
2017-09-18,P10,P07,3,2,
2017-09-18,P12,P08,2,1,
2017-09-20,P11,P12,2,0,
2017-09-21,P07,P11,2,2,
2017-09-22,P07,P08,0,0,
2017-09-22,P09,P15,3,1,
2017-09-26,P08,P13,1,2,
2017-09-26,P12,P06,0,3,
2017-09-28,P06,P09,0,2,
2017-10-10,P14,P15,1,4,
2017-10-11,P07,P13,5,1,
2017-10-14,P07,P12,5,1,
2017-10-16,P12,P07,1,0,
2017-10-19,P06,P09,2,1,
2017-10-21,P07,P14,0,3,
2017-10-23,P07,P12,0,0,
2017-10-23,P10,P12,4,1,
2017-10-24,P07,P13,5,0,
2017-10-26,P08,P09,0,0,
2017-10-26,P14,P15,4,0,
2017-10-28,P07,P15,4,2,
2017-10-28,P13,P07,2,2,
2017-11-10,P07,P09,4,2,
2017-11-11,P15,P14,2,0,
2017-11-12,P14,P10,0,0,
2017-11-13,P14,P08,0,1,
2017-11-13,P14,P12,2,1,
2017-11-14,P11,P07,2,0,
2017-11-14,P14,P11,3,2,yes
2017-11-15,P11,P14,3,3,
2017-11-16,P15,P13,4,2,
2017-11-18,P06,P08,4,1,
2017-11-18,P15,P11,4,3,
2017-11-19,P06,P09,0,2,yes
2017-11-19,P08,P14,1,2,
2017-11-19,P10,P15,2,0,
2017-11-19,P13,P09,1,1,
2017-11-19,P13,P15,0,0,
2017-11-19,P15,P12,1,0,
2017-11-21,P09,P06,0,2,
2017-11-22,P10,P09,1,0,
2017-11-22,P10,P13,4,0,
2017-11-23,P10,P11,0,0,
2017-11-24,P06,P14,2,0,
2017-11-24,P11,P14,3,1,
2017-11-26,P06,P10,1,2,
2017-11-26,P07,P12,5,1,
2017-11-27,P09,P12,3,0,
2017-11-27,P13,P10,2,2,
2017-12-11,P08,P15,2,2,
2017-12-12,P07,P15,0,0,
2017-12-12,P10,P14,2,0,
2017-12-15,P07,P10,0,3,
2017-12-16,P10,P11,3,0,
2017-12-16,P15,P13,0,2,
2017-12-17,P12,P09,1,0,
2017-12-17,P13,P07,2,0,
2017-12-19,P11,P12,1,0,
2017-12-19,P13,P15,2,0,
2017-12-22,P06,P09,0,2,
2017-12-24,P06,P09,0,0,
2017-12-24,P07,P12,4,0,
2018-08-12,P11,P10,3,3,
2018-08-13,P17,P15,0,2,
2018-08-14,P09,P14,1,2,
2018-08-17,P09,P11,3,4,
2018-08-19,P09,P10,2,2,
2018-08-19,P10,P12,0,0,
2018-08-22,P11,P15,2,2,
2018-08-25,P14,P12,2,1,yes
2018-08-27,P17,P09,2,0,
2018-08-28,P11,P13,0,2,
2018-08-28,P16,P09,1,2,
2018-08-28,P17,P14,2,0,
2018-09-10,P09,P12,2,0,
2018-09-10,P17,P09,3,2,
2018-09-10,P18,P14,0,1,
2018-09-11,P13,P16,1,1,
2018-09-12,P14,P12,0,1,
2018-09-12,P15,P10,3,2,
2018-09-15,P15,P18,5,0,
2018-09-16,P16,P14,1,1,
2018-09-19,P12,P14,0,3,
2018-09-20,P10,P18,2,1,
2018-09-21,P11,P16,3,0,
2018-09-21,P14,P18,3,0,yes
2018-09-21,P18,P11,1,0,
2018-09-22,P09,P12,1,1,
2018-09-22,P12,P14,0,0,
2018-09-23,P09,P10,3,0,
2018-09-23,P09,P13,3,1,
2018-09-24,P15,P11,5,3,
2018-09-25,P14,P12,4,1,
2018-09-27,P09,P12,2,1,
2018-09-27,P13,P11,3,2,
2018-09-28,P14,P13,2,1,
2018-10-11,P17,P18,1,0,
2018-10-12,P15,P16,3,1,
2018-10-12,P16,P13,2,0,
2018-10-13,P13,P14,3,3,
2018-10-15,P13,P16,1,0,
2018-10-15,P14,P12,3,1,
2018-10-18,P10,P14,3,1,
2018-10-22,P13,P11,2,0,
2018-10-23,P10,P09,4,2,
2018-10-23,P16,P12,1,0,
2018-10-23,P18,P17,0,2,
2018-10-26,P13,P14,0,2,
2018-10-26,P16,P10,0,1,
2018-10-28,P17,P10,3,0,
2018-11-11,P10,P13,2,0,
2018-11-12,P12,P18,2,3,
2018-11-15,P13,P10,1,3,
2018-11-15,P18,P09,2,2,yes
2018-11-17,P18,P11,4,4,
2018-11-18,P12,P16,0,1,yes
2018-11-20,P11,P14,4,0,
2018-11-20,P13,P10,2,1,yes
2018-11-22,P09,P15,0,0,
2018-11-24,P12,P09,1,0,
2018-11-25,P11,P16,3,0,
2018-11-26,P11,P12,3,1,
2018-11-27,P11,P15,0,3,
2018-11-28,P13,P14,0,1,yes
2018-12-10,P15,P18,3,3,
2018-12-15,P17,P11,2,3,
2018-12-16,P12,P15,1,1,
2018-12-16,P13,P16,0,0,
2018-12-17,P10,P18,4,3,
2018-12-17,P13,P10,0,1,
2018-12-17,P13,P11,2,2,
2018-12-17,P16,P14,1,3,
2018-12-18,P09,P12,2,0,
2018-12-21,P16,P17,0,0,
2018-12-22,P09,P10,3,0,
2018-12-22,P17,P18,3,3,
2018-12-25,P11,P14,5,1,
2018-12-26,P11,P15,3,0,
2018-12-28,P11,P10,4,3,
2019-08-10,P19,P18,4,0,
2019-08-13,P13,P19,1,2,
2019-08-14,P14,P16,0,0,yes
2019-08-14,P21,P19,3,2,
2019-08-16,P16,P14,0,1,
2019-08-17,P19,P16,1,1,
2019-08-18,P12,P14,1,0,
2019-08-18,P15,P19,5,0,yes
2019-08-19,P17,P15,1,3,
2019-08-19,P18,P20,4,1,
2019-08-21,P15,P12,2,1,
2019-08-23,P12,P18,0,2,
2019-08-23,P14,P19,2,4,
2019-08-23,P16,P21,2,1,
2019-08-24,P17,P16,1,1,
2019-08-27,P13,P18,2,1,yes
2019-08-28,P13,P21,0,2,
2019-08-28,P14,P15,3,3,yes
2019-08-28,P15,P17,0,2,
2019-09-10,P16,P19,0,0,
2019-09-10,P19,P20,3,1,
2019-09-12,P13,P20,1,1,
2019-09-12,P19,P17,4,2,
2019-09-14,P15,P18,4,3,
2019-09-15,P13,P20,2,1,
2019-09-15,P18,P21,2,1,
2019-09-17,P17,P21,3,2,yes
2019-09-20,P17,P14,3,1,
2019-09-20,P20,P19,1,3,
2019-09-21,P15,P19,3,3,yes
2019-09-21,P17,P18,1,1,yes
2019-09-22,P18,P14,2,1,
2019-09-24,P20,P18,0,3,
2019-09-24,P21,P12,2,0,
2019-09-26,P21,P17,1,1,
2019-09-27,P15,P19,1,2,
2019-09-28,P18,P15,2,3,
2019-09-28,P20,P21,2,2,
2019-09-28,P21,P17,1,0,
2019-10-11,P15,P18,0,2,
2019-10-14,P21,P13,3,1,yes
2019-10-16,P13,P17,2,2,
2019-10-16,P17,P20,0,1,
2019-10-18,P15,P19,1,2,
2019-10-19,P14,P13,1,2,
2019-10-23,P14,P21,3,2,
2019-10-28,P17,P16,2,0,
2019-10-28,P18,P19,0,4,
2019-10-28,P21,P17,2,0,
2019-11-10,P13,P21,1,2,
2019-11-10,P17,P15,0,2,
2019-11-12,P17,P16,0,0,
2019-11-13,P15,P12,1,1,
2019-11-13,P20,P15,0,4,
2019-11-15,P17,P14,3,1,
2019-11-17,P16,P18,0,3,
2019-11-20,P21,P18,2,2,
2019-11-21,P12,P15,0,0,
2019-11-22,P19,P17,4,0,
2019-11-23,P16,P18,0,0,
2019-11-23,P19,P21,1,1,
2019-11-24,P19,P13,2,1,
2019-11-26,P15,P14,0,1,
2019-11-26,P15,P21,5,0,
2019-11-27,P16,P18,2,1,
2019-11-27,P17,P20,2,0,
2019-11-28,P18,P14,2,1,yes
2019-12-10,P18,P14,4,2,
2019-12-12,P13,P19,2,1,
2019-12-12,P20,P12,2,0,
2019-12-13,P21,P17,2,1,
2019-12-16,P21,P19,1,1,
2019-12-17,P20,P15,2,3,
2019-12-18,P13,P14,2,3,
2019-12-18,P20,P14,0,1,
2019-12-20,P17,P13,1,2,
2019-12-21,P12,P21,1,2,
2019-12-27,P12,P14,1,2,
2020-08-10,P20,P16,0,0,
2020-08-10,P22,P19,0,1,
2020-08-11,P23,P24,5,1,
2020-08-14,P20,P15,1,3,
2020-08-14,P20,P22,0,2,
2020-08-16,P24,P22,2,3,yes
2020-08-18,P15,P19,4,2,
2020-08-18,P21,P15,2,1,
2020-08-18,P22,P20,2,1,
2020-08-20,P21,P17,2,0,yes
2020-08-21,P16,P24,0,0,
2020-08-23,P18,P16,1,0,
2020-08-24,P17,P21,1,2,yes
2020-08-25,P21,P18,2,1,
2020-08-25,P22,P19,4,1,
2020-08-27,P24,P16,2,1,
2020-09-13,P20,P24,2,1,
2020-09-15,P22,P19,1,1,
2020-09-16,P18,P19,1,3,
2020-09-18,P17,P16,1,1,
2020-09-18,P23,P17,1,1,
2020-09-19,P21,P15,2,3,yes
2020-09-20,P17,P21,2,2,
2020-09-21,P21,P18,0,0,
2020-09-24,P23,P21,3,2,
2020-09-27,P16,P24,1,1,
2020-09-27,P21,P19,3,4,
2020-10-13,P19,P21,0,1,
2020-10-13,P23,P18,0,1,yes
2020-10-15,P23,P18,5,3,
2020-10-16,P17,P19,3,1,
2020-10-16,P23,P18,3,1,
2020-10-18,P24,P21,2,1,
2020-10-19,P17,P23,3,2,
2020-10-20,P21,P16,0,0,
2020-10-21,P15,P20,4,1,yes
2020-10-21,P21,P23,1,3,
2020-10-22,P19,P24,0,1,
2020-10-26,P18,P23,0,0,
2020-10-28,P15,P19,4,3,
2020-10-28,P18,P19,1,0,
2020-11-10,P17,P21,2,0,
2020-11-11,P18,P23,4,4,
2020-11-11,P20,P21,1,2,
2020-11-12,P18,P15,3,4,
2020-11-15,P19,P15,1,2,
2020-11-17,P17,P19,1,0,yes
2020-11-17,P23,P18,3,1,
2020-11-18,P19,P20,4,1,
2020-11-20,P24,P20,2,1,
2020-11-21,P20,P17,2,1,
2020-11-23,P21,P18,3,1,
2020-11-24,P17,P19,0,2,
2020-11-24,P22,P16,0,1,
2020-11-26,P17,P18,2,0,
2020-11-26,P18,P22,1,1,
2020-11-26,P20,P23,0,0,
2020-11-27,P24,P21,2,1,
2020-11-28,P22,P23,2,4,
2020-12-10,P24,P16,2,0,
2020-12-10,P24,P23,1,2,
2020-12-11,P16,P21,2,1,
2020-12-13,P15,P17,0,0,yes
2020-12-13,P23,P18,3,0,
2020-12-15,P24,P15,0,0,
2020-12-16,P20,P18,2,3,
2020-12-16,P23,P20,1,0,
2020-12-18,P16,P17,0,0,
2020-12-19,P18,P22,3,2,
2020-12-19,P21,P16,1,0,
2020-12-19,P23,P15,4,4,
2020-12-19,P24,P17,2,2,
2020-12-22,P17,P20,1,1,
2020-12-22,P23,P24,3,1,
2020-12-25,P15,P17,0,1,
2020-12-25,P24,P18,1,2,
2020-12-27,P20,P15,2,0,yes
2021-08-10,P27,P25,1,0,
2021-08-11,P20,P25,0,2,
2021-08-11,P25,P22,0,3,
2021-08-12,P18,P21,3,0,
2021-08-12,P18,P24,4,1,
2021-08-13,P18,P22,1,3,
2021-08-13,P20,P26,1,2,
2021-08-14,P18,P25,0,1,
2021-08-14,P20,P23,0,4,
2021-08-17,P21,P24,3,0,yes
2021-08-17,P26,P24,2,1,yes
2021-08-18,P23,P21,1,0,
2021-08-19,P22,P27,0,4,
2021-08-20,P19,P27,2,2,yes
2021-08-20,P20,P21,0,0,
2021-08-22,P23,P22,4,3,
2021-08-23,P18,P22,1,0,
2021-08-26,P23,P24,1,1,
2021-08-27,P21,P25,2,1,
2021-08-28,P20,P23,2,2,
2021-08-28,P22,P19,1,0,
2021-08-28,P26,P25,2,0,yes
2021-09-11,P19,P24,2,1,
2021-09-11,P21,P24,0,1,
2021-09-13,P18,P22,0,1,
2021-09-13,P27,P18,2,0,
2021-09-20,P22,P19,4,1,
2021-09-20,P24,P22,2,3,
2021-09-21,P23,P26,1,2,
2021-09-22,P20,P24,2,1,yes
2021-09-22,P27,P21,4,1,
2021-09-27,P20,P21,2,1,
2021-10-10,P19,P22,4,0,
2021-10-13,P20,P24,2,0,
2021-10-13,P27,P19,4,3,
2021-10-18,P18,P20,0,0,
2021-10-20,P21,P22,1,3,
2021-10-20,P23,P18,4,1,
2021-10-22,P19,P26,4,2,
2021-10-22,P21,P20,0,0,
2021-10-24,P25,P27,0,0,
2021-10-24,P27,P23,5,3,
2021-10-26,P25,P20,0,1,
2021-10-26,P26,P19,2,1,
2021-10-28,P22,P19,4,4,
2021-11-10,P22,P24,4,1,
2021-11-11,P21,P19,0,3,
2021-11-12,P18,P19,1,2,yes
2021-11-13,P19,P26,5,2,yes
2021-11-15,P26,P18,1,1,
2021-11-16,P25,P18,0,3,
2021-11-17,P19,P25,1,0,
2021-11-19,P18,P20,3,1,
2021-11-20,P22,P21,3,1,yes
2021-11-20,P26,P21,4,2,
2021-11-20,P27,P23,1,2,
2021-11-28,P19,P23,5,4,
2021-11-28,P25,P19,1,1,
2021-11-28,P25,P27,1,3,
2021-12-10,P27,P25,3,0,
2021-12-11,P24,P19,1,1,
2021-12-12,P24,P25,1,2,
2021-12-14,P22,P23,4,0,
2021-12-16,P22,P20,1,0,
2021-12-18,P19,P26,5,0,
2021-12-18,P22,P18,4,1,
2021-12-19,P22,P23,1,4,
2021-12-19,P27,P19,0,3,
2021-12-20,P19,P20,3,1,
2021-12-20,P19,P26,1,2,
2021-12-20,P23,P20,1,0,
2021-12-21,P27,P23,2,2,
2021-12-22,P21,P18,1,0,
2021-12-22,P25,P20,3,0,
2021-12-25,P18,P27,3,4,
2021-12-25,P23,P19,1,1,
2021-12-25,P26,P22,0,3,
2021-12-26,P26,P21,4,2,
2022-08-11,P24,P21,2,2,
2022-08-11,P27,P29,4,0,
2022-08-12,P28,P21,0,2,
2022-08-13,P26,P28,2,0,
2022-08-15,P28,P22,0,3,
2022-08-15,P29,P22,2,2,
2022-08-17,P28,P29,2,1,
2022-08-18,P28,P26,2,1,
2022-08-18,P30,P21,0,2,
2022-08-19,P22,P25,1,2,yes
2022-08-19,P27,P30,4,2,
2022-08-20,P23,P24,3,1,
2022-08-20,P27,P21,0,1,
2022-08-21,P21,P30,3,0,
2022-08-21,P23,P25,3,0,
2022-08-21,P24,P29,1,1,
2022-08-22,P30,P28,4,0,
2022-08-23,P24,P27,2,4,
2022-08-23,P25,P28,1,0,
2022-08-24,P28,P26,2,1,
2022-08-27,P29,P25,1,1,
2022-08-28,P22,P23,0,1,
2022-09-13,P25,P27,2,4,
2022-09-13,P26,P25,1,0,
2022-09-15,P25,P24,1,0,
2022-09-15,P28,P21,0,0,yes
2022-09-15,P29,P30,0,2,
2022-09-19,P27,P24,0,0,
2022-09-21,P26,P23,1,4,
2022-09-22,P26,P21,0,2,
2022-09-27,P24,P22,1,3,
2022-09-27,P27,P28,0,1,
2022-10-10,P21,P27,0,0,
2022-10-10,P24,P21,2,1,
2022-10-10,P29,P22,0,1,
2022-10-11,P22,P21,1,1,
2022-10-11,P28,P26,2,2,
2022-10-19,P25,P22,2,3,
2022-10-22,P29,P23,1,2,
2022-10-23,P26,P28,1,0,
2022-10-23,P28,P23,2,3,
2022-10-23,P28,P24,2,0,
2022-10-24,P23,P22,3,1,
2022-10-24,P23,P26,1,1,
2022-10-25,P24,P27,0,4,
2022-10-25,P24,P29,2,1,
2022-10-26,P26,P30,4,3,
2022-11-10,P23,P25,2,2,
2022-11-10,P24,P22,0,0,
2022-11-11,P29,P28,2,0,
2022-11-12,P30,P25,0,1,
2022-11-13,P21,P23,1,2,
2022-11-13,P23,P22,0,0,
2022-11-13,P30,P22,4,1,
2022-11-14,P24,P22,0,0,
2022-11-17,P24,P28,0,0,
2022-11-17,P25,P29,0,2,
2022-11-17,P26,P24,1,0,yes
2022-11-20,P28,P27,2,2,
2022-11-20,P28,P30,2,0,
2022-11-21,P30,P24,4,0,
2022-11-22,P24,P25,2,0,
2022-11-23,P23,P26,3,0,
2022-11-24,P22,P25,0,1,
2022-11-25,P29,P22,0,0,
2022-11-26,P23,P24,2,0,yes
2022-11-26,P28,P21,0,0,
2022-11-27,P21,P24,3,1,
2022-12-10,P24,P30,0,3,
2022-12-11,P25,P23,1,4,
2022-12-13,P28,P24,1,0,
2022-12-14,P23,P24,1,0,
2022-12-18,P26,P30,2,2,
2022-12-23,P30,P22,1,2,
2022-12-24,P22,P23,2,4,
2022-12-25,P21,P26,0,3,
2022-12-25,P26,P29,4,0,
2022-12-26,P29,P25,0,0,
2023-08-12,P24,P28,0,1,
2023-08-12,P24,P33,2,1,
2023-08-12,P31,P32,1,0,yes
2023-08-12,P33,P31,0,0,
2023-08-15,P24,P32,1,1,
2023-08-15,P28,P29,1,1,
2023-08-15,P32,P33,2,1,yes
2023-08-17,P33,P32,2,0,
2023-08-18,P30,P25,1,0,
2023-08-18,P31,P30,2,0,
2023-08-19,P24,P27,2,2,yes
2023-08-20,P24,P33,2,0,
2023-08-22,P25,P30,1,1,
2023-08-22,P26,P33,4,2,yes
2023-08-22,P27,P26,4,0,
2023-08-25,P32,P27,2,3,
2023-08-27,P30,P24,0,1,
2023-08-27,P30,P28,1,0,
2023-08-28,P24,P32,0,1,
2023-08-28,P27,P26,4,1,
2023-09-12,P27,P24,4,0,
2023-09-14,P25,P24,3,1,
2023-09-14,P26,P29,0,0,
2023-09-15,P27,P24,5,0,
2023-09-18,P25,P24,2,1,
2023-09-21,P28,P26,1,1,
2023-09-22,P31,P33,1,2,
2023-09-23,P31,P33,5,1,yes
2023-09-25,P29,P28,0,0,
2023-09-26,P31,P28,0,1,
2023-09-26,P32,P24,2,0,
2023-09-27,P25,P27,2,2,yes
2023-09-27,P29,P26,0,2,
2023-09-28,P30,P33,3,0,
2023-10-11,P29,P33,1,2,
2023-10-15,P27,P24,4,0,
2023-10-15,P27,P31,1,0,
2023-10-16,P33,P29,1,1,
2023-10-18,P33,P25,1,0,
2023-10-20,P24,P25,1,0,
2023-10-20,P24,P32,1,0,
2023-10-20,P32,P27,2,1,
2023-10-20,P32,P28,0,0,
2023-10-21,P29,P27,0,0,
2023-10-23,P26,P28,1,1,
2023-10-24,P26,P25,0,0,
2023-10-24,P33,P30,3,2,yes
2023-10-25,P26,P32,2,1,
2023-10-26,P24,P31,2,2,
2023-10-26,P27,P28,3,1,yes
2023-10-28,P33,P29,1,0,
2023-11-13,P24,P29,1,2,
2023-11-13,P27,P32,4,0,
2023-11-13,P28,P32,2,0,
2023-11-14,P28,P27,0,2,yes
2023-11-14,P30,P31,4,2,
2023-11-15,P31,P29,0,1,
2023-11-15,P32,P31,1,0,
2023-11-17,P27,P32,4,1,
2023-11-19,P29,P25,2,1,yes
2023-11-21,P27,P32,4,1,
2023-11-21,P32,P29,2,2,yes
2023-11-24,P28,P24,1,0,
2023-11-25,P28,P29,1,2,
2023-11-26,P32,P28,2,1,
2023-11-27,P29,P27,2,3,
2023-12-12,P24,P30,2,3,
2023-12-12,P25,P28,0,0,
2023-12-13,P24,P25,1,0,
2023-12-14,P25,P33,1,2,yes
2023-12-15,P31,P32,0,1,
2023-12-17,P25,P30,0,1,
2023-12-18,P27,P29,1,0,
2023-12-19,P29,P25,0,2,
2023-12-22,P31,P26,5,2,
2023-12-22,P33,P31,3,3,
2023-12-27,P32,P30,1,3,
2024-08-10,P33,P27,0,3,
2024-08-12,P27,P28,0,1,
2024-08-14,P34,P27,3,0,
2024-08-17,P30,P36,4,0,
2024-08-17,P31,P33,4,2,
2024-08-17,P34,P31,1,2,
2024-08-18,P29,P33,2,2,
2024-08-19,P28,P33,2,1,
2024-08-20,P33,P29,0,0,
2024-08-21,P29,P27,1,2,
2024-08-21,P30,P27,0,2,
2024-08-22,P36,P30,2,0,
2024-08-27,P33,P32,1,1,
2024-08-28,P31,P32,1,0,
2024-08-28,P36,P31,0,1,
2024-09-10,P29,P32,2,1,
2024-09-13,P33,P28,3,1,
2024-09-13,P34,P32,4,0,
2024-09-14,P34,P31,4,1,
2024-09-16,P33,P29,0,2,
2024-09-17,P29,P30,1,2,
2024-09-19,P30,P36,1,1,
2024-09-19,P32,P34,0,0,
2024-09-19,P34,P30,1,3,yes
2024-09-19,P35,P34,5,0,
2024-09-20,P30,P36,2,1,
2024-09-22,P32,P33,0,1,
2024-09-23,P31,P35,0,4,
2024-09-23,P36,P34,1,3,
2024-09-24,P33,P31,1,3,
2024-09-26,P35,P34,3,0,
2024-09-26,P36,P34,0,2,
2024-09-27,P28,P31,2,1,
2024-10-13,P36,P30,1,0,
2024-10-17,P31,P28,4,1,
2024-10-17,P36,P30,1,2,
2024-10-18,P29,P33,0,0,
2024-10-18,P31,P34,4,0,
2024-10-19,P31,P35,1,1,
2024-10-20,P27,P29,1,0,
2024-10-20,P29,P33,2,1,
2024-10-21,P34,P32,4,1,
2024-10-22,P36,P27,0,3,yes
2024-10-23,P30,P27,4,0,
2024-10-23,P35,P32,2,0,
2024-10-24,P28,P27,2,2,
2024-10-28,P27,P33,1,0,
2024-11-10,P28,P35,0,2,
2024-11-10,P33,P30,0,3,
2024-11-14,P33,P32,2,0,
2024-11-14,P35,P32,3,1,
2024-11-15,P31,P33,4,0,
2024-11-17,P32,P31,2,2,
2024-11-20,P33,P29,0,1,
2024-11-22,P36,P30,0,0,
2024-11-23,P27,P35,1,2,
2024-11-23,P31,P33,4,2,yes
2024-11-24,P34,P30,4,1,yes
2024-11-24,P35,P31,2,2,
2024-11-25,P31,P30,5,1,
2024-11-25,P31,P35,1,2,
2024-11-26,P28,P34,0,2,
2024-11-27,P31,P35,4,0,
2024-11-28,P33,P32,2,0,
2024-12-10,P32,P28,0,0,yes
2024-12-10,P32,P34,0,1,
2024-12-14,P27,P34,2,3,
2024-12-16,P30,P35,3,2,
2024-12-18,P32,P30,1,0,
2024-12-18,P34,P29,3,2,
2024-12-18,P35,P30,1,2,
2024-12-19,P28,P35,2,3,
2024-12-19,P35,P34,5,3,yes
2024-12-20,P30,P33,3,1,yes
2024-12-21,P36,P29,2,0,
2024-12-27,P28,P34,1,3,
2024-12-27,P30,P27,4,2,
2025-01-04,P27,P30,,,
