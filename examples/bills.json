{
  "bills": [
    {
      "order": "A-1",
      "customer": "acme",
      "cells": {
        "ordered": 10100,
        "billed": 8200,
        "already_owned": 1000,
        "unfilled": 900
      },
      "patches": 2,
      "charges": [
        {
          "scene": "january",
          "cells": 5000,
          "imagery": 1382.93,
          "top_up": 0.00,
          "amount": 1382.93
        },
        {
          "scene": "october",
          "cells": 3200,
          "imagery": 295.02,
          "top_up": 15.78,
          "amount": 310.80
        }
      ],
      "total": 1693.73
    }
  ]
}
