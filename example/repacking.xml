<?xml version="1.0" encoding="UTF-8"?>
<repacking id="SHIFT-1">
  <move at="2027-01-07T08:10:00-06:00" carton="C2" from="P1" to="P2"/>
  <move at="2027-01-07T08:25:00-06:00" carton="C5" from="P2" to="HOLD"/>
</repacking>
