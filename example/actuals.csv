driver,date,sign_on,sign_off
Ann,2026-06-01,13:00,21:00
Bo,2026-06-01,06:00,10:00
Bo,2026-06-01,14:00,19:00
Cy,2026-06-01,09:00,17:00
Dee,2026-06-01,10:00,18:00
Ann,2026-06-02,06:00,10:00
Ann,2026-06-02,14:00,19:00
Bo,2026-06-02,06:00,10:00
Bo,2026-06-02,14:00,19:00
Cy,2026-06-02,15:00,23:10
Dee,2026-06-02,10:00,18:00
Ann,2026-06-03,06:00,10:00
Ann,2026-06-03,14:00,19:00
Bo,2026-06-03,06:00,10:00
Bo,2026-06-03,14:00,19:00
Cy,2026-06-03,09:00,17:00
Dee,2026-06-03,10:00,18:00
Ann,2026-06-04,06:00,10:00
Ann,2026-06-04,14:00,19:00
Bo,2026-06-04,06:00,10:00
Bo,2026-06-04,14:00,19:00
Cy,2026-06-04,09:00,17:00
Ann,2026-06-05,06:00,10:00
Ann,2026-06-05,14:00,19:00
Bo,2026-06-05,06:00,10:00
Bo,2026-06-05,14:00,19:00
Cy,2026-06-05,09:00,17:00
Ann,2026-06-06,06:00,10:00
Ann,2026-06-06,14:00,19:00
Dee,2026-06-07,10:00,18:00
Ann,2026-06-08,06:00,10:00
Ann,2026-06-08,14:00,19:00
Bo,2026-06-08,06:00,10:00
Bo,2026-06-08,14:00,19:00
Cy,2026-06-08,09:00,17:00
Dee,2026-06-08,10:00,18:00
Ann,2026-06-09,06:00,10:00
Ann,2026-06-09,14:00,19:00
Bo,2026-06-09,12:00,20:30
Cy,2026-06-09,09:00,17:00
Dee,2026-06-09,10:00,18:00
Ann,2026-06-10,06:00,10:00
Ann,2026-06-10,14:00,19:00
Bo,2026-06-10,06:00,10:00
Bo,2026-06-10,14:00,19:00
Cy,2026-06-10,09:00,17:00
Dee,2026-06-10,10:00,18:00
