stet 55

limits bench/restart.stet
  may edit $2
