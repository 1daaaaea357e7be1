<?xml version="1.0" encoding="UTF-8"?>
<trailer id="T-502">
  <pallet id="P2"/>
</trailer>
