<!doctype html>
<html lang="en">
<head>
  <meta charset="utf-8">
  <meta name="viewport" content="width=device-width, initial-scale=1">
  <title>Where This Claim Ranks</title>
  <meta name="description" content="Split a creditor’s claim into its secured, priority and ordinary parts, and estimate what each will be paid.">
  <link rel="icon" href="/icon.svg">
  %SCRIPTS%
  %STYLES%
</head>
<body></body>
</html>
