<?xml version="1.0" encoding="UTF-8"?>
<shipping-notice id="ASN-100" invoice="INV-7">
  <pack sku="BOLT-M8" unit="box" contains="50" of="piece"/>
  <pack sku="BOLT-M8" unit="case" contains="4" of="box"/>
  <pallet id="P1">
    <carton id="C1">
      <item sku="BOLT-M8" quantity="3" unit="case" origin="MX"/>
    </carton>
    <carton id="C2">
      <item sku="BOLT-M8" quantity="8" unit="box" origin="MX"/>
      <item sku="HINGE" quantity="36" unit="piece" origin="MX"/>
    </carton>
  </pallet>
  <pallet id="P2">
    <carton id="C3">
      <item sku="HINGE" quantity="24" unit="piece" origin="CN"/>
    </carton>
    <carton id="C4">
      <item sku="LATCH" quantity="80" unit="piece" origin="US"/>
    </carton>
    <carton id="C5">
      <item sku="BOLT-M8" quantity="1" unit="box" origin="MX"/>
    </carton>
  </pallet>
</shipping-notice>
