<?xml version="1.0" encoding="UTF-8"?>
<trailer id="T-501">
  <pallet id="P1"/>
</trailer>
