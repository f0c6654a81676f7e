// Chains for the other tests to use.
import time { Date }
import ./chain { Chain }
import ./inputs { Files }

pub fn date(text: Str) -> Date { Date.parse(text) else panic("that's a date") }

// Each shop has a week of sales, so a total is also a weekly rate:
//
//            S  M  L
//     Leeds  1  2  1
//     York   0  1  0
//     Bath   1  ?  0
pub fn small_files() -> Files {
  var sales =
    "shop,date,S,M,L\nLeeds,2026-12-01,1,2,1\nYork,2026-12-01,0,1,0\nBath,2026-12-01,1,out,0\n"
  for day in 2..=7 {
    sales += "Leeds,2026-12-0{day},0,0,0\nYork,2026-12-0{day},0,0,0\nBath,2026-12-0{day},0,out,0\n"
  }

  Files {
    delivery: "pack,packs,S,M,L\nCore,3,1,2,1\nBig,1,0,1,3\nloose,,2,0,1\n",
    stock: "shop,S,M,L\nLeeds,3,0,2\nYork,1,12,5\nBath,1,0,1\n",
    display: "shop,S,M,L\nLeeds,1,2,1\nYork,1,2,1\nBath,1,1,1\n",
    sales,
  }
}

pub fn chain_of(files: Files) -> Chain { inputs.read_chain(files, date("2027-01-08")) }

pub fn small_chain() -> Chain { chain_of(small_files()) }
