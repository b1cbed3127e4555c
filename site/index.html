<!doctype html>
<html lang="en">
<head>
  <meta charset="utf-8">
  <meta name="viewport" content="width=device-width, initial-scale=1">
  <meta name="description" content="Twist a wooden snake until it fills a crooked cleft in the rock.">
  <title>Snake in the Chimney</title>
  %SCRIPTS%
  %STYLES%
</head>
<body></body>
</html>
