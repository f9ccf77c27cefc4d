// The commands for studies that several files of scenes use.
import ../../samples { rectangle }

// ## Settings for `set_up`, besides those in samples.tests

// A lone turbine makes 10,000 MWh, from a wind that's always from the west.
pub const west_wind = """
  CLEARANCES 450 150 520
  TURBINE 130 3:0:0.8 5:400:0.8 7:1200:0.8 9:2500:0.78 11:3400:0.6 25:3400:0.05
  WIND 270 0 9:4000
  CAP 10
  """

// The broad rose that the scripts use too.
pub const prairie: Str = embed "../../../test/helpers/prairie.txt"

pub const windless_prairie = prairie.lines().filter(line => not line.starts_with("WIND")).join("\n")

// The prairie's clearances, turbine and cap, with the west wind.
pub const westerly_prairie = """
  CLEARANCES 450 200 520
  TURBINE 130 3:0:0.8 5:400:0.8 7:1200:0.8 9:2500:0.78 11:3400:0.6 15:3400:0.22 25:3400:0.05
  WIND 270 0 9:4000
  CAP 100
  """

// ## Parcels

// In the sample settings, the wind is along this strip, which has room for two turbines.
pub const signed_strip = rectangle("home", "signed", 0, 0, 700, 200)

pub const small_farm = "PARCEL farm signed 0,0 400,0 400,400 0,400"

pub const farmstead = "PARCEL farm signed 0,0 400,0 400,700 0,700"

pub const bargains = """
  PARCEL home signed 0,0 400,0 400,400 0,400
  PARCEL big unsigned 0,1000 400,1000 400,2600 0,2600
  PARCEL small unsigned 0,3000 400,3000 400,3400 0,3400
  PRICE home 999
  PRICE big 45
  PRICE small 10
  """

// With `west_wind`, the farm's only site is 350 m from the home.
pub const neighbors = """
  PARCEL farm signed 0,0 400,0 400,400 0,400
  PARCEL yard unsigned 500,150 600,150 600,250 500,250
  HOMES 550,200
  PRICE yard 5
  SETBACK yard 300
  """

// ## What SHOW lists

pub const defaults = "GRID 100\nDECAY 0.075"

pub const every_setting = """
  PARCEL oak signed 0,0 900,0 0,900 / 10,10 10,20 20,10
  HOMES -5,70 800,800
  CLEARANCES 400 100 300
  TURBINE 100 3.5:0:0.825 12:2000.5:0.75 25:2000.5:0.1
  WIND 22.5 22.5 8:100.25
  WIND 270 30 6:2000 10:1000
  CAP 12
  GRID 50
  DECAY 0.04
  """
