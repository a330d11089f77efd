<!doctype html>
<html lang="en">
<head>
  <meta charset="utf-8">
  <meta name="viewport" content="width=device-width, initial-scale=1">
  <title>Wrong Convention, Right Ballroom</title>
  <meta name="description" content="A people-watching game. Spot the guest who wears one badge and mingles like the other crowd.">
  %SCRIPTS%
  %STYLES%
</head>
<body></body>
</html>
