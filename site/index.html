<!doctype html>
<html lang="en">
<head>
  <meta charset="utf-8">
  <meta name="viewport" content="width=device-width, initial-scale=1">
  <title>Which Field Can Burn Today</title>
  <meta name="description" content="A morning interview that tests the forecast, smoke and crew against each prairie field’s burn plan.">
  <link rel="icon" href="/flame.svg">
  %SCRIPTS%
  %STYLES%
</head>
<body></body>
</html>
