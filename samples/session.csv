time,position,10uA,100uA,1mA
09:00:00,REF,0.541200,0.600870,0.660960
09:00:30,A1,0.541840,0.601515,0.661620
09:01:00,A2,0.539900,0.599560,0.659640
09:01:30,A3,0.541795,0.601461,0.661548
09:02:00,A4,0.000002,0.000011,0.000104
09:02:30,A5,0.542610,0.602290,0.662400
09:03:00,REF,0.541020,0.600690,0.660780
09:03:30,A6,0.539690,0.599375,0.659470
09:04:00,A7,0.540330,0.600010,0.660090
09:04:30,A8,0.539810,0.599480,0.659555
09:05:00,A9,0.540325,0.599990,0.660076
09:05:30,A10,0.539640,0.599300,0.659410
09:06:00,REF,0.540900,0.600570,0.660660
09:06:30,B1,0.542480,0.602150,0.662293
09:07:00,B2,0.541000,,0.660770
09:07:30,B3,0.540410,0.600075,0.668240
09:08:00,B4,0.540700,0.600380,0.660470
09:08:30,REF,0.540950,0.600620,0.660710
