<!doctype html>
<html lang="en">
<head>
  <meta charset="utf-8">
  <meta name="viewport" content="width=device-width, initial-scale=1">
  <meta name="description" content="Record a workplace incident, see who must be told and by when, and prepare copies with the names withheld.">
  <!-- Browsers print the title on each sheet, so it must never come from a report. -->
  <title>Workplace Incident Report</title>
  <link rel="icon" href="/icon.svg">
  %SCRIPTS%
  %STYLES%
</head>
<body></body>
</html>
