{
  "daily_rest": { "ordinary": "11:00", "shortest": "9:00", "repay_within_days": 7 },
  "weekly_rest": { "ordinary": "45:00", "shortest": "24:00", "repay_within_days": 14 },
  "longest_split_break": "4:00",
  "longest_working_day": "13:00",
  "longest_working_week": "144:00",
  "rolling_hours": [
    { "days": 7, "most": "60:00" },
    { "days": 14, "most": "120:00" }
  ]
}
