<!doctype html>
<html lang="en">
<head>
  <meta charset="utf-8">
  <meta name="viewport" content="width=device-width, initial-scale=1">
  <title>Tear Along the Perforations</title>
  <meta name="description" content="A daily word puzzle. Rip a sheet of lettered stamps into pieces, until every piece spells a word.">
  <link rel="icon" href="/favicon.svg">
  %SCRIPTS%
  %STYLES%
</head>
<body></body>
</html>
