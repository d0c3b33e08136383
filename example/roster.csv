driver,date,sign_on,sign_off
Ann,2026-06-11,06:00,10:00
Ann,2026-06-11,14:00,19:00
Bo,2026-06-11,06:00,10:00
Bo,2026-06-11,14:00,19:00
Cy,2026-06-11,09:00,17:00
Ann,2026-06-12,06:00,10:00
Ann,2026-06-12,14:00,19:00
Bo,2026-06-12,06:00,10:00
Bo,2026-06-12,14:00,19:00
Cy,2026-06-12,09:00,17:00
Ann,2026-06-13,06:00,10:00
Ann,2026-06-13,14:00,19:00
Dee,2026-06-14,10:00,18:00
Ann,2026-06-15,06:00,10:00
Ann,2026-06-15,14:00,19:00
Bo,2026-06-15,06:00,10:00
Bo,2026-06-15,14:00,19:00
Cy,2026-06-15,09:00,17:00
Dee,2026-06-15,10:00,18:00
Ann,2026-06-16,06:00,10:00
Ann,2026-06-16,14:00,19:00
Bo,2026-06-16,06:00,10:00
Bo,2026-06-16,14:00,19:00
Cy,2026-06-16,09:00,17:00
Dee,2026-06-16,10:00,18:00
Ann,2026-06-17,06:00,10:00
Ann,2026-06-17,14:00,19:00
Bo,2026-06-17,06:00,10:00
Bo,2026-06-17,14:00,19:00
Cy,2026-06-17,09:00,17:00
Dee,2026-06-17,10:00,18:00
Ann,2026-06-18,06:00,10:00
Ann,2026-06-18,14:00,19:00
Bo,2026-06-18,06:00,10:00
Bo,2026-06-18,14:00,19:00
Cy,2026-06-18,09:00,17:00
