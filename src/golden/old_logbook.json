{
  "approvals": [
    {
      "time": "2027-01-08T04:38:25.052385Z",
      "watched_after": 240,
      "baseline": {
        "first_tray": 10,
        "last_tray": 240,
        "normals": {
          "weight": {
            "usual": [
              300500,
              301000,
              301500,
              302000,
              302500,
              303000,
              303500,
              304000,
              304500,
              305000,
              305500,
              306000
            ],
            "limits": [
              {
                "center": 0,
                "sigma": 87,
                "reach": 261
              },
              {
                "center": 0,
                "sigma": 260,
                "reach": 1040
              },
              {
                "center": 0,
                "sigma": 260,
                "reach": 1040
              },
              {
                "center": 0,
                "sigma": 260,
                "reach": 1040
              },
              {
                "center": 0,
                "sigma": 260,
                "reach": 1040
              },
              {
                "center": 0,
                "sigma": 260,
                "reach": 1040
              },
              {
                "center": 0,
                "sigma": 260,
                "reach": 1040
              },
              {
                "center": 0,
                "sigma": 260,
                "reach": 1040
              },
              {
                "center": 0,
                "sigma": 260,
                "reach": 1040
              },
              {
                "center": 0,
                "sigma": 260,
                "reach": 1040
              },
              {
                "center": 0,
                "sigma": 260,
                "reach": 1040
              },
              {
                "center": 0,
                "sigma": 260,
                "reach": 1040
              },
              {
                "center": 0,
                "sigma": 260,
                "reach": 1040
              }
            ]
          },
          "diameter": {
            "usual": [
              80000,
              80000,
              80000,
              80000,
              80000,
              80000,
              80000,
              80000,
              80000,
              80000,
              80000,
              80000
            ],
            "limits": [
              {
                "center": 0,
                "sigma": 9,
                "reach": 27
              },
              {
                "center": 0,
                "sigma": 26,
                "reach": 104
              },
              {
                "center": 0,
                "sigma": 26,
                "reach": 104
              },
              {
                "center": 0,
                "sigma": 26,
                "reach": 104
              },
              {
                "center": 0,
                "sigma": 26,
                "reach": 104
              },
              {
                "center": 0,
                "sigma": 26,
                "reach": 104
              },
              {
                "center": 0,
                "sigma": 26,
                "reach": 104
              },
              {
                "center": 0,
                "sigma": 26,
                "reach": 104
              },
              {
                "center": 0,
                "sigma": 26,
                "reach": 104
              },
              {
                "center": 0,
                "sigma": 26,
                "reach": 104
              },
              {
                "center": 0,
                "sigma": 26,
                "reach": 104
              },
              {
                "center": 0,
                "sigma": 26,
                "reach": 104
              },
              {
                "center": 0,
                "sigma": 26,
                "reach": 104
              }
            ]
          }
        }
      }
    }
  ],
  "acknowledged": [
    [
      {
        "source": "furnace",
        "raised_at": 560
      },
      "2027-01-08T04:38:25.059058Z"
    ],
    [
      {
        "source": "furnace",
        "raised_at": 380
      },
      "2027-01-08T04:38:25.065931Z"
    ],
    [
      {
        "source": {
          "mold": 7
        },
        "raised_at": 300
      },
      "2027-01-08T04:38:25.073080Z"
    ]
  ],
  "swaps": [],
  "rechecks": [
    [
      {
        "source": "furnace",
        "raised_at": 560
      },
      {
        "trays": {
          "first": 471
        },
        "reason": "weight running high",
        "suspect_through": 570
      }
    ],
    [
      {
        "source": "furnace",
        "raised_at": 380
      },
      {
        "trays": {
          "first": 291,
          "last": 399
        },
        "reason": "weight running high",
        "suspect_through": 399
      }
    ],
    [
      {
        "source": {
          "mold": 7
        },
        "raised_at": 300
      },
      {
        "trays": {
          "first": 281,
          "last": 319
        },
        "reason": "weight over limit",
        "suspect_through": 319
      }
    ]
  ]
}