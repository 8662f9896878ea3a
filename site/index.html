<!doctype html>
<html lang="en">
<head>
  <meta charset="utf-8">
  <meta name="viewport" content="width=device-width, initial-scale=1">
  <title>Eclipse Timing Workbench</title>
  <meta name="description" content="Turn observations of an eclipsing star into a period and future eclipse times, with all the working shown.">
  %SCRIPTS%
  %STYLES%
</head>
<body></body>
</html>
