{
  "title": "Picking robot, aisle 12",
  "states": [
    "Idle",
    "To shelf",
    "Lifting",
    "To station",
    "Unloading",
    "Waiting",
    "Halted",
    "To dock",
    "Charging"
  ],
  "start": "Idle",
  "idle": "Idle",
  "flags": [
    "loaded",
    "low"
  ],
  "events": [
    {
      "name": "New order"
    },
    {
      "name": "Arrived"
    },
    {
      "name": "Lift done",
      "only_in": [
        "Lifting",
        "Unloading"
      ]
    },
    {
      "name": "Battery low",
      "only_if": "not low"
    },
    {
      "name": "Charged",
      "only_in": [
        "Charging"
      ]
    },
    {
      "name": "Obstacle"
    },
    {
      "name": "Path clear"
    }
  ],
  "rules": [
    {
      "never_in": [
        "Charging"
      ],
      "when": "loaded",
      "reason": "A bin on the charger blocks its vents."
    },
    {
      "never_in": [
        "To shelf",
        "Lifting"
      ],
      "when": "low",
      "reason": "A new pick needs a charged battery."
    }
  ],
  "cells": {
    "Idle": {
      "New order": "To shelf",
      "Arrived": "ignore",
      "Battery low": "To dock +low",
      "Obstacle": "ignore",
      "Path clear": "ignore"
    },
    "To shelf": {
      "New order": "ignore",
      "Arrived": "Lifting",
      "Battery low": "To dock +low",
      "Obstacle": "Waiting",
      "Path clear": "ignore"
    },
    "Lifting": {
      "New order": "ignore",
      "Arrived": "ignore",
      "Lift done": "To station +loaded",
      "Obstacle": "Halted",
      "Path clear": "ignore"
    },
    "To station": {
      "New order": "ignore",
      "Arrived": "Unloading",
      "Battery low": "stay +low",
      "Obstacle": "Waiting",
      "Path clear": "ignore"
    },
    "Unloading": {
      "New order": "ignore",
      "Arrived": "ignore",
      "Lift done": "if low: To dock -loaded; else Idle -loaded",
      "Battery low": "stay +low",
      "Obstacle": "Halted",
      "Path clear": "ignore"
    },
    "Waiting": {
      "New order": "ignore",
      "Arrived": "ignore",
      "Battery low": "stay +low",
      "Obstacle": "ignore",
      "Path clear": "if low: To dock; if loaded: To station; else To shelf"
    },
    "Halted": {
      "New order": "ignore",
      "Arrived": "ignore",
      "Battery low": "stay +low",
      "Obstacle": "ignore",
      "Path clear": "if loaded: ignore; if low: To dock; else Idle"
    },
    "To dock": {
      "New order": "ignore",
      "Arrived": "Charging",
      "Obstacle": "Waiting",
      "Path clear": "ignore"
    },
    "Charging": {
      "Arrived": "ignore",
      "Charged": "Idle -low",
      "Obstacle": "ignore",
      "Path clear": "ignore"
    }
  }
}
