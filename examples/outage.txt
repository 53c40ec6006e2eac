# web2 starts failing at 10:02 and restarts just before 10:04. web3 goes silent after 10:02.

counter requests{host="web1", region="eu", method="GET"}
  2027-01-05T10:00:00Z 90000
  2027-01-05T10:01:00Z 96000
  2027-01-05T10:02:00Z 102000
  2027-01-05T10:03:00Z 108600
  2027-01-05T10:04:00Z 117600
  2027-01-05T10:05:00Z 123600

counter requests{host="web1", region="eu", method="POST"}
  2027-01-05T10:00:00Z 8000
  2027-01-05T10:01:00Z 8600
  2027-01-05T10:02:00Z 9200
  2027-01-05T10:03:00Z 9800
  2027-01-05T10:04:00Z 10700
  2027-01-05T10:05:00Z 11300

counter requests{host="web2", region="eu", method="GET"}
  2027-01-05T10:00:00Z 70000
  2027-01-05T10:01:00Z 76000
  2027-01-05T10:02:00Z 82000
  2027-01-05T10:03:00Z 87400
  2027-01-05T10:04:00Z 1200
  2027-01-05T10:05:00Z 7200

counter requests{host="web2", region="eu", method="POST"}
  2027-01-05T10:00:00Z 5000
  2027-01-05T10:01:00Z 5600
  2027-01-05T10:02:00Z 6200
  2027-01-05T10:03:00Z 6800
  2027-01-05T10:04:00Z 300
  2027-01-05T10:05:00Z 900

counter requests{host="web3", region="us", method="GET"}
  2027-01-05T10:00:00Z 40000
  2027-01-05T10:01:00Z 43000
  2027-01-05T10:02:00Z 46000

counter errors{host="web1", region="eu", code="500"}
  2027-01-05T10:00:00Z 40
  2027-01-05T10:01:00Z 46
  2027-01-05T10:02:00Z 52
  2027-01-05T10:03:00Z 58
  2027-01-05T10:04:00Z 76
  2027-01-05T10:05:00Z 82

counter errors{host="web2", region="eu", code="500"}
  2027-01-05T10:00:00Z 30
  2027-01-05T10:01:00Z 36
  2027-01-05T10:02:00Z 366
  2027-01-05T10:03:00Z 1566
  2027-01-05T10:04:00Z 30
  2027-01-05T10:05:00Z 36

counter errors{host="web2", region="eu", code="503"}
  2027-01-05T10:00:00Z 0
  2027-01-05T10:01:00Z 0
  2027-01-05T10:02:00Z 0
  2027-01-05T10:03:00Z 1800
  2027-01-05T10:04:00Z 120
  2027-01-05T10:05:00Z 120

counter errors{host="web3", region="us", code="500"}
  2027-01-05T10:00:00Z 10
  2027-01-05T10:01:00Z 13
  2027-01-05T10:02:00Z 16

gauge memory_mb{host="web1", region="eu"}
  2027-01-05T10:00:00Z 812
  2027-01-05T10:01:00Z 815
  2027-01-05T10:02:00Z 811
  2027-01-05T10:03:00Z 830
  2027-01-05T10:04:00Z 902
  2027-01-05T10:05:00Z 820

gauge memory_mb{host="web2", region="eu"}
  2027-01-05T10:00:00Z 790
  2027-01-05T10:01:00Z 1410
  2027-01-05T10:02:00Z 2650
  2027-01-05T10:03:00Z 3980
  2027-01-05T10:04:00Z 240
  2027-01-05T10:05:00Z 610

gauge memory_mb{host="web3", region="us"}
  2027-01-05T10:00:00Z 640
  2027-01-05T10:01:00Z 644
  2027-01-05T10:02:00Z 641
