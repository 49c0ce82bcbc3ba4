<!doctype html>
<html lang="en">
<head>
  <meta charset="utf-8">
  <meta name="viewport" content="width=device-width, initial-scale=1">
  <title>Ballots Across the River</title>
  <meta name="description" content="Wade an elephant through a muddy river, sounding the hidden bed with her trunk and keeping the ballot boxes dry.">
  %SCRIPTS%
  %STYLES%
</head>
<body></body>
</html>
