<!doctype html>
<html lang="en">
<head>
  <meta charset="utf-8">
  <meta name="viewport" content="width=device-width, initial-scale=1">
  <title>The Soprano and the Glasses</title>
  <meta name="description" content="A puzzle of chain reactions. Sing one note, and shatter every glass that is tuned to it.">
  <link rel="icon" href="/icon.svg">
  %SCRIPTS%
  %STYLES%
</head>
<body></body>
</html>
