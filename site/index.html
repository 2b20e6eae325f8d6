<!doctype html>
<html lang="en">
<head>
  <meta charset="utf-8">
  <meta name="viewport" content="width=device-width, initial-scale=1">
  <title>Client Ledger Mapper</title>
  <meta name="description" content="Turn a client's trial balance into standard categories, to the cent.">
  %SCRIPTS%
  %STYLES%
</head>
<body></body>
</html>
