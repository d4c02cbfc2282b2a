<!doctype html>
<html lang="en">
<head>
  <meta charset="utf-8">
  <meta name="viewport" content="width=device-width, initial-scale=1">
  <title>Minuted: testimony into reported speech</title>
  <meta name="description" content="Turns a witness’s own words into third-person minutes, a sentence at a time.">
  %SCRIPTS%
  %STYLES%
</head>
<body></body>
</html>
